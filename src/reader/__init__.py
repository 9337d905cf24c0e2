"""Reads a script for syntax.py, without running it."""
