# Bright galaxies and a field on the zero-hour line
M 31         00h42m44.33s  +41d16m07.5s
Deep field   23:59:59.9996 -00:00:10
Mintaka      05:32:00.4    -00:17:57
