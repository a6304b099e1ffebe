// Divides noisy ball positions into flights, touches and rallies.
