#!/usr/bin/env -S python3 -B
"""Checks that 5,000 waiting sections are listed nearly as fast with references as without."""
import random
import resource

from fixtures import approve, both

SECTIONS = 5000


def web(index):
    return [random.randrange(SECTIONS) for _ in range(10)]


def earlier_neighbours(index):
    return [random.randint(max(index - 100, 0), index) for _ in range(10)]


def shared_by_all(index):
    return [*range(9), random.randrange(SECTIONS)]


def chain(index):
    return [min(index + 1, SECTIONS - 1)]


def cpu_seconds():
    used = resource.getrusage(resource.RUSAGE_CHILDREN)
    return used.ru_utime + used.ru_stime


def time_status(targets_of):
    """Each section waits for a term of its own, and for the sections that it refers to."""
    for index in range(SECTIONS):
        links = " ".join(f"[[{target}]]" for target in [f"term:{index}", *targets_of(index)])
        approve(index, 1, f"Title\n{'word ' * 290}{links}", f"Titre\n{'mot ' * 290}{links}")
    start = cpu_seconds()
    assert both("status").count("write it in both languages") == SECTIONS
    return cpu_seconds() - start


random.seed(1)
both("init")
unlinked = time_status(lambda index: [])
for shape in [web, earlier_neighbours, shared_by_all, chain]:
    seconds = time_status(shape)
    print(f"{shape.__name__}: {seconds:.1f} s, against {unlinked:.1f} s with no references")
    assert seconds < 5 * unlinked
