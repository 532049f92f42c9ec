# Chiller Starting Order

A full-screen terminal program for planning the order in which a data center starts its chillers.
