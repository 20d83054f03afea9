# Earned Volume Rebates

A buying office's HTTP service for suppliers' volume rebates, written in Stet, on Postgres.
