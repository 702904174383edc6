Each figure is the worst of: All exits open. The density limit is 3.00 per m².
Schedule   Unplaced  Peak density    Spread     Unshaded wait  All out  Verdict
early.csv         0  0.63 (Gate)   26.0 min  3,500 person-min  12:41    ACCEPTABLE
times.csv         0  0.63 (Gate)    6.0 min      0 person-min  12:49    ACCEPTABLE
