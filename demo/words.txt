tanta
thanta
t'anta
misk'i
