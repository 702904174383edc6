Each figure is the worst of: All exits open, North closed, South closed. The density limit is 3.00 per m².
Schedule   Unplaced  Peak density         Spread     Unshaded wait  All out  Verdict
free.csv          0  4.42 (Road)         3.2 min  1,221 person-min  08:04    NOT ACCEPTABLE
times.csv         0  1.41 (Narrow gate)  3.5 min  1,568 person-min  08:05    ACCEPTABLE
