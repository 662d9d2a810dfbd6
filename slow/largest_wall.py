#!/usr/bin/env python3
"""The widest wall, with 255 lamps of the largest size and 255 lobes. Run it as large_budgets.py."""
import os
import sys

sys.dont_write_bytecode = True
sys.path.append(os.path.join(os.path.dirname(__file__), "..", "test"))
from helpers.recall_model import check_widest_wall_against_model

check_widest_wall_against_model(lamp_count=255, lamp_sizes=[65535], lobe_count=255)
