# Level pay for language teachers

An HTTP service on Postgres that pays a language department's hourly teachers in even monthly installments.
