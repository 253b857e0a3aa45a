expect label(0) == "1a" and label(7) == "3b"
