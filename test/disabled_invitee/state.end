
2642829741 8155 11 2 5745
