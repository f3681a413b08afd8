#!/usr/bin/env python3
"""Prints a sweep to try the packer on: how far a shaken machine moves when it has a tuned damper."""
import itertools

SETTINGS = {
    "mass": [80, 90, 100, 110, 120, 130, 140, 150],
    "frequency": [4, 5, 6, 7, 8, 9, 10, 11, 12, 13, 14, 15],
    "damper_mass": [4, 6, 8, 10, 12, 14],
    "stiffness": [8000, 9000, 10000, 11000, 12000, 13000, 14000, 15000],
    "damper_stiffness": [400, 600, 800, 1000, 1200, 1400],
    "friction": [200, 250, 300, 350, 400, 450, 500, 550],
}


def amplitude(mass, frequency, damper_mass, stiffness, damper_stiffness, friction):
    link = damper_stiffness + 60j * frequency
    machine = stiffness - mass * frequency**2 + 1j * friction * frequency + link
    damper = link - damper_mass * frequency**2
    return abs(1000 / (machine - link**2 / damper))


print(*SETTINGS, "amplitude", sep=",")
for run in itertools.product(*SETTINGS.values()):
    print(*run, amplitude(*run), sep=",")
