Each figure is the worst of: All exits open, East gate closed, West gate closed. The density limit is 3.00 per m².
Schedule      Unplaced  Peak density       Spread     Unshaded wait  All out  Verdict
together.csv         0  4.23 (West road)  5.4 min  2,415 person-min  08:06    NOT ACCEPTABLE
in-turn.csv          0  1.66 (East road)  3.4 min  3,353 person-min  08:08    ACCEPTABLE
half.csv             1  1.66 (East road)  3.4 min    800 person-min  never    NOT ACCEPTABLE
