#!/bin/sh
# Builds the library for Python, and compares its templates with the real formatters.
set -e

rm -rf dist/python dist/site-packages
stet build --lib python placeholders.stet -o dist/python
python3 -m zipfile -e dist/python/*.whl dist/site-packages
PYTHONPATH=dist/site-packages python3 -B -m unittest discover -s hosts/python
