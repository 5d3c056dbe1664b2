0s     clerk
500us  wheel
600us  clerk
