# Brochures in the Racks

An HTTP service on Postgres that follows advertisers' brochures into hotel and station racks, estimates the days that each pocket stood empty, and credits clients for the display that they missed.
