1200 swap
3200 end
