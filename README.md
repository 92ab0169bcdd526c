# Choir score road maps

`roadmap` reads a list of a song's sections, and prints the order that they're sung in.
