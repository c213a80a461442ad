# A shorter vocabulary, which goes down to half a scripulum: 50 square feet of a iugerum.
1/2   | semis              | semisses
1/8   | sescuncia          | sescunciae
1/12  | uncia              | unciae
1/24  | semuncia           | semunciae
1/288 | scripulum          | scripula
1/576 | dimidium           | dimidia
