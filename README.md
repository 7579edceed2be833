# Sequencing top-up orders
A lab's HTTP service, on Postgres, that fills each sample's ordered reads across several runs.
