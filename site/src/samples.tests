import ./part/flaws { find_flaw }

expect Sample.all.all(sample => find_flaw(sample.job().pocket) is none)
