# Every Ballot Paper Accounted For

An HTTP service, on Postgres, that balances the ballot papers of polling booths.
