# Each line names one part of the whole:
#
#   value | words for one such part | words that take a count
#
# Results are written with the first word of each column, and all of them are read.
# The smallest part has to divide the whole and every other part evenly.

11/12 | deunx deuncem deunce deuncis                | deunces deuncibus
5/6   | dextans dextantem dextante dextantis        | dextantes dextantibus
3/4   | dodrans dodrantem dodrante dodrantis        | dodrantes dodrantibus
2/3   | bes bessem besse bessis                     | besses bessibus
7/12  | septunx septuncem septunce septuncis        | septunces septuncibus
1/2   | semis semissem semisse semissis S           | semisses semissibus
5/12  | quincunx quincuncem quincunce quincuncis    | quincunces quincuncibus
1/3   | triens trientem triente trientis            | trientes trientibus
1/4   | quadrans quadrantem quadrante quadrantis    | quadrantes quadrantibus
1/6   | sextans sextantem sextante sextantis        | sextantes sextantibus
1/8   | sescuncia sescunciam                        | sescunciae sescuncias sescunciis
1/12  | uncia unciam                                | unciae uncias unciis
1/24  | semuncia semunciam                          | semunciae semuncias semunciis
1/36  | duella duellam                              | duellae duellas duellis
1/48  | sicilicus sicilicum sicilico                | sicilici sicilicos sicilicis
1/72  | sextula sextulam                            | sextulae sextulas sextulis
1/288 | scripulum scripulo scrupulum                | scripula scripulis scrupula

# "scripuli" is left out, since it may be a plural, or mean "of a scripulum". For "bes scripuli",
# write bes * scripulum.
