# Childcare attendance claims

A subsidy office's HTTP service, on Postgres. It matches providers' attendance sheets to approved
care, and shares one child's hours and paid absences among several providers.
