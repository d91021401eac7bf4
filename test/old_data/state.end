
1098599805 2750 8 2 2060
