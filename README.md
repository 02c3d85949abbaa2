# subtypes
Maps a hierarchy of record kinds onto shared, joined or separate tables, and identifies each record's kind again from the rows that come back.
