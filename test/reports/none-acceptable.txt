Each figure is the worst of: All exits open. The density limit is 3.00 per m².
Schedule   Unplaced  Peak density   Spread     Unshaded wait  All out  Verdict
s.csv             1  1.75 (Road)   4.4 min  2,755 person-min  never    NOT ACCEPTABLE
early.csv         1  1.75 (Road)   4.8 min  1,955 person-min  never    NOT ACCEPTABLE
