// Chooses the sites where patrol vans should wait for breakdowns.
