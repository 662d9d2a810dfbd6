#!/usr/bin/env python3
"""The largest wall, with a peak that it only just fits. Run it as large_budgets.py."""
import os
import sys

sys.dont_write_bytecode = True
sys.path.append(os.path.join(os.path.dirname(__file__), "..", "test"))
from peaks import check_widest_wall

check_widest_wall(255, [65535], 255)
