#!/usr/bin/env python3
# Cleans up a large product with the built program, and checks the bytes that it leaves.
import os

from products import Product, finished, running, scale

page_count, depth = 200 * scale, 300 * scale
names = [f"{n}.txt" for n in range(50)]
picture = os.urandom(20_000_000 * scale)
product = Product()


def add_variant(name, paths, base=None):
    product.add_variant(name, dict.fromkeys(paths, name), base=base)


# Each page has a finished experiment on its first three files.
for page in range(page_count):
    paths = [f"page{page}/{name}" for name in names]
    product.write("default", dict.fromkeys(paths, "old"))
    groups = [f"win{page}", f"lose{page}"]
    for group in groups:
        add_variant(group, paths[:3])
    product.experiments[f"test{page}"] = finished(groups[0], among=groups)
product.write("variants/win0", {"page0/0.txt": picture})

# The running groups are at the end of a long chain, whose first link covers the even pages.
add_variant("link0", [f"page{p}/{n}" for p in range(0, page_count, 2) for n in names[:3]], "lose1")
for link in range(1, depth):
    add_variant(f"link{link}", ["link.txt"], f"link{link - 1}")
product.experiments["live"] = running([f"link{depth - n}" for n in range(1, 21)])
product.experiments["test1"]["winner"] = "default"
product.save_register()

before = product.run("show", f"link{depth - 1}")
product.apply()
assert product.run("show", f"link{depth - 1}") == before
assert product.default("page0/0.txt").read_bytes() == picture
for page in range(page_count):
    expected = f"win{page}" if page % 2 == 0 else "old"
    assert product.default(f"page{page}/1.txt").read_text() == expected, page
overtaken = product.experiments["live"]["overtaken"]
assert overtaken == {f"page{p}/{n}": f"test{p}" for p in range(0, page_count, 2) for n in names[:3]}
waiting = {f"win{page}" for page in range(3, page_count, 2)}
assert product.variant_folders() == waiting | {"lose1"} | {f"link{n}" for n in range(depth)}
