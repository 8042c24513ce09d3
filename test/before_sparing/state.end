
3047963573 18855 58 2 5211
