#!/usr/bin/env python3
# Cleans up a product whose winners each copied a whole page and edited one file, in two runs.
# A draft of each page is only tested after that.
from products import Product, finished, running, scale

page_count, file_count, winner_count = 60 * scale, 25, 4
product = Product()


def page_files(page, edited=None):
    return {f"page{page}/{n}.txt": "edited" if n == edited else "old" for n in range(file_count)}


for page in range(page_count):
    product.write("default", page_files(page))
    for n in range(winner_count):
        name = f"v{page}-{n}"
        product.add_variant(name, page_files(page, edited=n))
        product.experiments[name] = finished(name)
    product.add_variant(f"draft{page}", page_files(page, edited=winner_count))

# A running test blocks the first winner on each page.
scope = [f"page{page}/0.txt" for page in range(page_count)]
product.experiments["live"] = running(["default"], scope=scope)
product.save_register()


def expect_edits_after_apply(edited, clashes=0):
    report = product.apply()
    assert ("Clashing winners" in report) == (clashes > 0)
    assert report.count("default, from ") == clashes
    for page in range(page_count):
        for n in range(file_count):
            contents = product.default(f"page{page}/{n}.txt").read_text()
            assert contents == ("edited" if n in edited else "old"), (page, n)


expect_edits_after_apply(range(1, winner_count))

# The winners that waited still have the old files, and mustn't bring them back.
product.experiments["live"] |= finished("default")
product.save_register()
expect_edits_after_apply(range(winner_count))
drafts = {f"draft{page}" for page in range(page_count)}
assert product.variant_folders() == drafts

# The drafts have an old copy of every file that was promoted, so they all wait.
for name in drafts:
    product.experiments[name] = finished(name)
product.save_register()
expect_edits_after_apply(range(winner_count), clashes=page_count * winner_count)
