expect closing(Game(7))[2] == "Another $80.00 would have won the Bronze Spoon."
