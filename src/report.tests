expect describe(Causes {}) == "too little time ashore"
expect describe(Causes { boarded_early: 2, standby: 1 }) == "boarded early 2, standby 1"
expect number(0) == "0" and number(0.5) == "0.5" and number(100) == "100"
