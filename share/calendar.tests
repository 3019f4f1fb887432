expect date(0) == "1 Thaw 412"
expect date(29) == "30 Thaw 412"
expect date(30) == "1 Blossom 412"
expect date(239) == "30 Longnight 412"
expect date(240) == "1 Thaw 413"
expect date(23_999) == "30 Longnight 511"

expect day_on(1, :longnight, 412) == 210
expect day_on(31, :thaw, 412) is none
expect day_on(30, :longnight, 411) is none
expect day_on(1, :thaw, 512) is none

expect span(161, 161) == "12 Embers 412"
expect span(161, 164) == "12–15 Embers 412"
expect span(179, 180) == "30 Embers – 1 Frost 412"
expect span(0, 241) == "1 Thaw 412 – 2 Thaw 413"

expect occasion(120) == "Early autumn"
expect occasion(210) == "Midwinter"
expect occasion(211) == "Late winter"
