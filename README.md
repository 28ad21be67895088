# Per-frame grant engine

Replays recorded queue reports through the upstream scheduler of a passive optical network.
SPEC.md describes it.
