purge 45
