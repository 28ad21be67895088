# What a replay without --queues should print, once its grants are known.
from collections import Counter


def listed(amounts, separator=","):
    """Writes a map from ids to units as in `1:50,7:5`."""
    return separator.join(f"{id}:{n}" for id, n in amounts.items())


def model_lines(terminals, frames):
    """`terminals` maps each id, in order, to (assured, maximum, weight). A frame is (capacity,
    requests, grants), whose last two map ids to units."""
    lines, times_starved, times_capped = [], Counter(), Counter()
    for number, (capacity, requests, grants) in enumerate(frames, 1):
        starved, capped = [], []
        for id, (_, maximum, _) in terminals.items():
            request, grant = requests.get(id, 0), grants[id]
            if grant < request and grant < maximum:
                starved.append(id)
            if grant == maximum < request:
                capped.append(id)

        lines.append(
            f"frame={number} grants={listed(grants)} unused={capacity - sum(grants.values())} "
            f"starved={','.join(map(str, starved))} capped={','.join(map(str, capped))}\n"
        )
        times_starved.update(starved)
        times_capped.update(capped)

    lines.append(f"summary frames={len(frames)}\n")
    for id in terminals:
        starved, capped = times_starved[id], times_capped[id]
        lines.append(f"summary terminal={id} starved={starved} capped={capped}\n")
    return lines
