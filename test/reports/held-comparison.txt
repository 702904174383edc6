Each figure is the worst of: All exits open. The density limit is 3.00 per m².
Schedule   Unplaced  Peak density    Spread     Unshaded wait  All out  Verdict
early.csv         0  1.10 (Gate)   26.1 min  3,582 person-min  12:41    ACCEPTABLE
times.csv         0  1.10 (Gate)    6.1 min      2 person-min  12:49    ACCEPTABLE
