# Festival Stock Out of Signal

An HTTP service that assembles festival bars' stock from handhelds that upload late. It keeps one festival's data in Postgres.
