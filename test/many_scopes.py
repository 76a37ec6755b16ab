#!/usr/bin/env python3
# Cleans up a site on which many scoped tests are running, one of them with a very long scope.
from products import Product, finished, running, scale

page_count = 300 * scale
names = [f"{n}.txt" for n in range(50)]
product = Product()


def add_running(name, path, scope):
    product.add_variant(name, {path: name})
    product.experiments[name] = running(["default", name], scope=scope)


# Each page has a winner. A third of the pages have a test of their own, and a third share one.
for page in range(page_count):
    product.write(f"default/page{page}", dict.fromkeys(names, "old"))
    winner = f"win{page}"
    product.add_variant(winner, {f"page{page}/0.txt": winner})
    product.experiments[winner] = finished(winner, among=["default", winner])
    if page % 3 == 0:
        add_running(f"live{page}", f"page{page}/1.txt", [f"page{page}"])
wide_scope = [f"page{page}/{name}" for page in range(1, page_count, 3) for name in names]
add_running("wide", "page1/1.txt", wide_scope)
product.save_register()

before = product.run("show", "wide", "--experiment", "wide")
assert len(before.splitlines()) == len(wide_scope)
report = product.apply()
assert product.run("show", "wide", "--experiment", "wide") == before
for page in range(page_count):
    expected = f"win{page}" if page % 3 == 2 else "old"
    assert product.default(f"page{page}/0.txt").read_text() == expected, page
assert report.split("Blocking tests\n")[1].split("\n\n")[0].splitlines() == [
    f"  wide blocks {page_count // 3:,} winners, {page_count // 3:,} by itself",
    *(f"  live{page} blocks 1 winner, 1 by itself" for page in range(0, page_count, 3)),
]
assert f"  wide: default sees the same {len(wide_scope):,} files in page1/0.txt, " in report
assert product.experiments["wide"]["scope"] == wide_scope
