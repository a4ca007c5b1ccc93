#!/usr/bin/env python3
"""Drives the built server over real sockets.

This is the only script, since scripts run side by side, and the others would upset load's timings.
"""
import games
import hang_ups
import load

games.run()
hang_ups.run()
load.run()
