# Which Farms the Tanker Visits

An HTTP service on Postgres for a dairy. It derives each farm's periods of good standing, warning and suspension from its milk tests, and applies them to each day's tanker routes.
