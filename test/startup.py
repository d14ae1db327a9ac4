#!/usr/bin/env python3
"""Checks that the built server refuses to start with too little memory for its budget."""
from harness import BUDGET, least_memory, start

too_little = least_memory(BUDGET) // 2
assert start("unused", too_little).wait(30) == 2, "a budget too large for memory was taken"
