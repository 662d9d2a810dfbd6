#!/usr/bin/env python3
"""The largest wall, with a peak that it only just fits. Run it as large_budgets.py."""
import os
import sys

sys.dont_write_bytecode = True
sys.path.append(os.path.join(os.path.dirname(__file__), "..", "test"))
from helpers.peak_rules import check_widest_wall_with_peak

check_widest_wall_with_peak(lamp_count=255, lamp_sizes=[65535], lobe_count=255)
