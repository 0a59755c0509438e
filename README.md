# Collar Encounter Finder
A TCP server that searches animal collar tracks for meetings. So far it only stores the tracks.
