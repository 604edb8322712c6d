063116ad6869f45d1bc8c665f181889674b20bebc5fd4ddb808fe9ffb7d9a176  config/unit.ini
30eacd8cb98249218b1d63b36db3090ff41af4bad148844a257aa912203134a9  macros/purge.mac
c14c74ded7d0b712dd7c371d5c28f788a8cdb49bf8099e16983c4f5ba82a7957  methods/blank.gc
14077a8e98979b48de7206e32c61de714f195de2c3abb413af2b41b46a0cd36e  methods/caffeine.lc
7049bbf46eb61fc1abdda26451d072e9d5f83c2cf0c9a69eb9740d90c95d4a9f  methods/solvents.gc
