purge 30
