# files: legacy/bulletins.py
