<svg xmlns="http://www.w3.org/2000/svg" viewBox="0 0 16 16"><rect x="1" y="1" width="14" height="4" rx="1" fill="#0b8074"/><rect x="1" y="6" width="10" height="4" rx="1" fill="#7c4ddb"/><rect x="1" y="11" width="6" height="4" rx="1" fill="#1673c7"/></svg>
