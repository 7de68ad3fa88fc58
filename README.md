# Bridges Made of Ants

Lead an army ant colony whose roads and home are built from its own workers. A terminal game that
reads and prints whole lines.
