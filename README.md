# Donated Credit Runway Console

A TCP console that matches a charity's computing services to restricted, expiring donations.
