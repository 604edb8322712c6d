a93b71db4192e0d5f5bb745ce2bad9096599cc682f980382f79cd1c4efaa389e  config/unit.ini
b88d4ccce72917217d32cdca2b4f90ace1f4b249d0568f280c9ca5d830a2d1ad  macros/purge.mac
c14c74ded7d0b712dd7c371d5c28f788a8cdb49bf8099e16983c4f5ba82a7957  methods/gc/blank.gc
2b4c29416c953ed3cc90c8c9e65d48292e20ca82a6ef9ffc38b8269e6a7cc96c  methods/gc/solvents.gc
864554e4e5d5ea0d6e838c6121fe95769fd4fa691f7f5076cf77783749172c53  methods/lc/caffeine.lc
