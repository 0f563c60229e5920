# Frames Each Department Owes

An HTTP service on Postgres that carries a shot's cut back through its elements, to find the frames that each effects department must supply.
