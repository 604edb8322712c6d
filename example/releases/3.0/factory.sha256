c597499451f49090792aeb0be75911231a9fb5c6d8ed131787afc5430f1c90bf  instrument/settings/unit.ini
c14c74ded7d0b712dd7c371d5c28f788a8cdb49bf8099e16983c4f5ba82a7957  methods/gc/blank.gc
2b4c29416c953ed3cc90c8c9e65d48292e20ca82a6ef9ffc38b8269e6a7cc96c  methods/gc/solvents.gc
864554e4e5d5ea0d6e838c6121fe95769fd4fa691f7f5076cf77783749172c53  methods/lc/caffeine.lc
7fd060de561ac71c5f6eebb60ca998893c79081b1fb866c91bc54a034a091d23  methods/lc/sugars.lc
