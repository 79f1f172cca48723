/* The slider is laid out as if nothing were around it. */
.around { display: contents }
