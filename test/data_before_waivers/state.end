
216846220 15656 31 2 5167
