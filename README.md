# Say It Back

A line relay on which trainee ski lift operators practice passing instructions between the bottom and top stations.
