# Impossible Corridor Experiment

A TCP server for the experiment that SPEC.md describes.
