
1268185939 23002 70 2 5639
