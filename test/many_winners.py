#!/usr/bin/env python3
# Previews products with many winners, which pile up while a control group blocks them all.
import resource
from pathlib import Path

from products import Product, finished


# Every variant but the base has won a test. The files' paths start with their variant's name.
def with_winners(name, variants, files):
    product = Product(name)
    product.register["variants"] = variants
    product.write("variants", files)
    for variant in variants:
        if variant != "base":
            product.experiments[f"test-{variant}"] = finished(variant)
    product.save_register()
    return product


def on_one_base(count, file_count=500):
    variants = {f"v{n}": {"base": "base", "hides": [f"own{n}"]} for n in range(count)}
    return {"base": {}, **variants}, {f"base/{n}": "base" for n in range(file_count)}


def with_a_rival(count):
    variants, files = on_one_base(count)
    return {**variants, "rival": {"hides": [Path(path).name for path in files]}}, files


def with_rival_folders(count):
    variants, files = on_one_base(count)
    return {**variants, "rival": {}}, files | {f"rival/{Path(path).name}/x": "" for path in files}


def on_separate_pages(count):
    return {f"v{n}": {"hides": [f"{n}/{k}" for k in range(500)]} for n in range(count)}, {}


def all_at_odds(count):
    names = [f"v{n}" for n in range(count * 10)]
    return {name: {} for name in names}, {f"{name}/title": name for name in names}


report = with_winners("redesign", *on_one_base(300, 5000)).run("preview", timeout=60)
assert report.endswith("300 winners promoted, 0 held back, 300 variants retired.\n")


def processor_time(product):
    before = resource.getrusage(resource.RUSAGE_CHILDREN)
    product.run("preview", timeout=60)
    after = resource.getrusage(resource.RUSAGE_CHILDREN)
    return after.ru_utime + after.ru_stime - before.ru_utime - before.ru_stime


# However the winners overlap, 16 times as many should take about 16 times as long. Comparing every
# pair of them would take up to 256 times.
too_slow = []
for shape in on_one_base, with_a_rival, with_rival_folders, on_separate_pages, all_at_odds:
    times = []
    for count in 25, 400:
        times.append(processor_time(with_winners(f"{shape.__name__}{count}", *shape(count))))
    if times[1] > 64 * times[0]:
        too_slow.append(f"{shape.__name__}: {times[0]:.2f} s, then {times[1]:.2f} s")
assert not too_slow, too_slow
