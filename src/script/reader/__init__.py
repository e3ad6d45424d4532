"""Reduces a Python script to the constructs that syntax.stet declares."""
