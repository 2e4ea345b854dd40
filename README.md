# Bamboo Harvest Map

A full-screen terminal program for mapping a bamboo plot and planning its harvest.
