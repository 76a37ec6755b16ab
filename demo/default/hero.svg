<svg xmlns="http://www.w3.org/2000/svg" viewBox="0 0 80 20"><text y="15">crowd</text></svg>
