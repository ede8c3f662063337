# Whole Page Preservation

An HTTP service on Postgres that judges whether an archived page can be replayed completely from
captures made near one date.
