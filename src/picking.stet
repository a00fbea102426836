// Choosing several loads at once.
